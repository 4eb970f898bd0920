// Checks a children's film against festivals' rules, and says what to enter and what to hold back.
//
//     advice = Season(Atlas(places), jobs, festivals).advise_on(film, today)
//
// These are the types that other projects can use. examples/ has whole programs.

pub module

import ./src/actions
import ./src/advice
import ./src/clashes
import ./src/doubts
import ./src/eligibility
import ./src/festivals
import ./src/films
import ./src/names
import ./src/places
import ./src/recommendation
import ./src/record
import ./src/season
import ./src/showings
import ./src/submissions
import ./src/verdicts
import ./src/waiting

// Where a film can be seen.
pub type Place = places.Place
pub type Atlas = places.Atlas
pub type AtlasError = places.AtlasError
pub type Audience = showings.Audience
pub type Regions = showings.Regions

// The festivals and their rules.
pub type Season = season.Season
pub type NameError = names.NameError
pub type ProgressError = record.ProgressError
pub type Festival = festivals.Festival
pub type Audiences = festivals.Audiences
pub type Category = festivals.Category
pub type Categories = festivals.Categories
pub type Age = festivals.Age
pub type AgeBasis = festivals.AgeBasis
pub type AdultHelp = festivals.AdultHelp

// The film.
pub type Film = films.Film
pub type RunningTime = films.RunningTime
pub type Maker = films.Maker
pub type Makers = films.Makers
pub type Submission = films.Submission
pub type Status = films.Status
pub type Showing = showings.Showing

// The advice.
pub type Advice = advice.Advice
pub type Entry = festivals.Entry
pub type Verdict = verdicts.Verdict
pub type Refusal = eligibility.Refusal
pub type Barrier = submissions.Barrier
pub type ShowingRisk = clashes.ShowingRisk
pub type FestivalRisk = clashes.FestivalRisk
pub type Loss = clashes.Loss
pub type Recommendation = recommendation.Recommendation
pub type LeftOut = recommendation.LeftOut
pub type Obstacle = recommendation.Obstacle
pub type Actions = actions.Actions
pub type Withdrawal = actions.Withdrawal
pub type Kept = actions.Kept
pub type Timing = waiting.Timing
pub type Doubt = doubts.Doubt
