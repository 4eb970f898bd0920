// Puts the advice on each film into words.

import printf
import time { Date }
import ./actions { Actions, Kept, Withdrawal }
import ./advice { Advice }
import ./clashes { Loss }
import ./club { Club }
import ./doubts { Doubt }
import ./eligibility { Refusal }
import ./festivals { Entry, Festival }
import ./films { Film }
import ./places { Atlas }
import ./recommendation { LeftOut, Obstacle }
import ./record { check_deadlines }
import ./season { Season }
import ./showings { Showing }
import ./submissions { Barrier }
import ./verdicts { Verdict }
import ./waiting { Timing }

pub fn for_club(club: Club) -> Text {
  season = Season(Atlas(club.places), club.jobs, club.festivals)
  check_deadlines(club.festivals, club.today)  // There may be no film to find this mistake.
  club.films.map(film => for_film(film, season.advise_on(film, club.today))).join("\n")
}

pub fn for_film(film: Film, advice: Advice) -> Text {
  var lines: List<Text> = ["== {film.title} ({film.running_time}) =="]
  lines += section(
    "Bring up to date",
    advice.unconfirmed.map(unconfirmed_line) + advice.overdue.map(overdue_line),
  )
  lines += section("Give a more exact place", advice.doubts.map(doubt_line))
  lines += section("Categories", advice.verdicts.flat_map(verdict_lines))
  lines += section("Clashes", clash_lines(advice))
  lines += section("Withdraw", advice.actions.withdraw.map(withdrawal_line))
  lines += section("Keep", kept_lines(advice.actions.keep))
  lines += section("Enter", entry_lines(advice.actions))
  lines += section("Leave out", advice.actions.leave_out.map(left_out_line))
  lines += section("Planned showings", advice.timings.map(timing_line))
  lines.map(line => "{printf.replace_control_chars(line)}\n").join("")
}

// A section with nothing to say is left out.
fn section(title: Str, lines: [Text]) -> List<Text> {
  if lines.is_empty() { return [] }
  ["", "{title}:"] + lines.map(line => "  {line}")
}

fn label(entry: Entry) -> Text { "{entry.festival.name} / {entry.category.name}" }

fn dated_label(entry: Entry) -> Text { "{entry.festival.first_day}  {label(entry)}" }

fn unconfirmed_line(festival: Festival) -> Text {
  "{festival.name} has begun, and is taken to have shown the film"
}

fn overdue_line(showing: Showing) -> Text {
  "{showing.name} was planned for {showing.date}, and is taken not to have happened"
}

fn doubt_line(doubt: Doubt) -> Text {
  "{doubt.showing} is somewhere in {doubt.place}, and is taken to be outside {doubt.area}"
}

fn verdict_lines(verdict: Verdict) -> List<Text> {
  if verdict.is_eligible() { return ["yes  {label(verdict.entry)}"] }

  var reasons = verdict.refusals.map(refusal => explain(refusal, verdict.entry))
  if verdict.barrier is some(barrier) { reasons.push(explain_barrier(barrier)) }
  ["no   {label(verdict.entry)}"] + reasons.map(reason => "       {reason}")
}

fn explain_barrier(barrier: Barrier) -> Text {
  match barrier {
    :turned_down => "the festival turned it down"
    :entries_closed => "entries have closed"
    :withdrawn(date) => "it was withdrawn on {date}"
  }
}

fn explain(refusal: Refusal, entry: Entry) -> Text {
  date = entry.festival.ages_on
  match refusal {
    :too_short(limit) => "it's shorter than {limit}"
    :too_long(limit) => "it's longer than {limit}"
    :not_born(maker) => "{maker} was born after {date}"
    :too_young(maker, age, limit) => "{maker} is {age} on {date}, and the minimum age is {limit}"
    :too_old(maker, age, limit) => "{maker} is {age} on {date}, and the maximum age is {limit}"
    :nobody_old_enough(limit) => "the oldest maker has to be at least {limit} on {date}"
    :adult_job(job) => "an adult did the {job}"
    :already_shown(showing, area) => "{showing} has used up the {area} premiere"
  }
}

fn clash_lines(advice: Advice) -> List<Text> {
  var lines = List<Text>()
  for risk in advice.showing_risks {
    lines += loss_lines(risk.showing.name, risk.showing.date, risk.losses)
  }

  for risk in advice.festival_risks {
    lines += loss_lines(risk.festival.name, risk.festival.first_day, risk.losses)
  }

  lines
}

fn loss_lines(cause: Str, date: Date, losses: [Loss]) -> List<Text> {
  if losses.is_empty() { return [] }
  ["{cause} on {date} would spoil"] + losses.map(loss => {
    last_day = loss.entry.festival.last_day
    "  {label(loss.entry)}, which needs the {loss.area} premiere and ends on {last_day}"
  })
}

fn withdrawal_line(withdrawal: Withdrawal) -> Text {
  entry = withdrawal.entry
  obstacle = withdrawal.obstacle else return "{label(entry)}, which the film isn't eligible for"
  obstacle_line(entry, obstacle)
}

fn kept_lines(keep: [Kept]) -> List<Text> {
  keep
    .sorted_by(kept => kept.entry.festival.first_day)
    .map(kept => "{dated_label(kept.entry)} ({kept.status.name})")
}

fn entry_lines(actions: Actions) -> List<Text> {
  if actions.enter.is_empty() and actions.keep.is_empty() {
    return ["nothing, since no category is open to this film"]
  }

  actions.enter.sorted_by(entry => entry.festival.first_day).map(entry => {
    deadline = entry.festival.deadline else return dated_label(entry)
    "{dated_label(entry)} (by {deadline})"
  })
}

fn left_out_line(left_out: LeftOut) -> Text { obstacle_line(left_out.entry, left_out.obstacle) }

fn obstacle_line(entry: Entry, obstacle: Obstacle) -> Text {
  match obstacle {
    :would_spoil(rival) => "{label(entry)}, which would spoil {label(rival)}"
    :spoiled_by(rival) => "{label(entry)}, which {rival.festival.name} would spoil"
  }
}

fn timing_line(timing: Timing) -> Text {
  showing = timing.showing
  entry = timing.waits_for else return "{showing.name} can go ahead on {showing.date}"
  "{showing.name} should wait until after {entry.festival.name} ends on {entry.festival.last_day}"
}
