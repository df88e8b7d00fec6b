#!/bin/sh
# The README's first example is released, and prints what the README shows.
. "$(dirname "$0")/support/app.sh"

readme_block "Start here" stet >src/main.stet
stet release
readme_block "Start here" text >expected
"$program" >printed
diff expected printed
