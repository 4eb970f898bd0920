# What the Python scripts here share. It has no #! line, so it isn't run as a test itself.
import collections, datetime, json, os, resource, subprocess

# `seconds` is processor time, which a busy machine hardly changes.
Run = collections.namedtuple("Run", "exit_code report errors seconds")


# Runs the built program, $PROGRAM, on a club's file.
def run(club):
    before = resource.getrusage(resource.RUSAGE_CHILDREN).ru_utime
    done = subprocess.run(
        [os.environ["PROGRAM"]], input=json.dumps(club), capture_output=True, text=True
    )
    seconds = resource.getrusage(resource.RUSAGE_CHILDREN).ru_utime - before
    return Run(done.returncode, done.stdout, done.stderr, seconds)


# The same, for a file that has no mistake in it.
def advise(club):
    done = run(club)
    assert (done.exit_code, done.errors) == (0, ""), (done.exit_code, done.errors)
    return done


# The date that's this many days into 2027.
def day(number):
    return str(datetime.date(2027, 1, 1) + datetime.timedelta(days=number))
