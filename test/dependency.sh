#!/bin/sh
# Adds the library to a new project, as its users would, and runs the example there.
set -eu
project=$(cd "$(dirname "$0")/.." && pwd)

# The new project can't be inside this one, or it would see this one's private modules.
caller=$(mktemp -d)
trap 'rm -rf "$caller"' EXIT
stet new "$caller" tool empty
cd "$caller"
stet add "$project" club/eligibility

sed 's#^import eligibility#import club/eligibility#' "$project/examples/what_if.stet" > src/main.stet
stet run > out
diff - out <<END
Enter Under 12s at London Young Reels
Posting waits until after 2027-05-16
END
