#!/bin/sh
# Adds the library to a new project, as its users would, and runs programs that call it.
set -eu
project=$(cd "$(dirname "$0")/.." && pwd)

# The new project can't be inside this one, or it would see this one's private modules.
caller=$(mktemp -d)
trap 'rm -rf "$caller"' EXIT
stet new "$caller" tool empty
cd "$caller"
stet add "$project" club/eligibility

run_as_caller() {
  sed 's#^import eligibility#import club/eligibility#' "$project/$1" > src/main.stet
  stet run > out
}

run_as_caller examples/what_if.stet
diff - out <<END
Enter Under 12s at London Young Reels
Posting waits until after 2027-05-16
END

run_as_caller examples/mid_season.stet
diff - out <<END
On 2027-02-20, withdrew New at Summer Reels
Withdraw New at Autumn Reels
Keep New at Spring Reels
Enter Open at Autumn Reels
END

run_as_caller src/fixtures/existing_caller.stet
diff - out <<END
age
yes
age
yes
First
music
END
