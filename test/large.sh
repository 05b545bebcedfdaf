#!/bin/sh
# Runs the built program on lessons that are far larger than any real one.
set -eu

# Each of 1,000 steps adds 10 lines to a 5,000-line starter, so 10 million lines are printed.
awk 'BEGIN { for (i = 1; i <= 5000; i++) print "start(" i ")" }' > starter
awk 'BEGIN {
  last = "start(5000)"
  for (step = 1; step <= 1000; step++) {
    print "# Step " step "\n```diff\n start(1)\n...\n " last
    for (i = 1; i <= 10; i++) { last = "draw(" step ", " i ")"; print "+" last }
    print "```"
  }
}' > lesson.md

{ cat starter; sed -n 's/^+//p' lesson.md; } > expected
"$PROGRAM" lesson.md --starter starter --checkpoint 1000 > out
cmp expected out

count=$({ "$PROGRAM" lesson.md --starter starter || touch failed; } | grep -c '^\*\*Checkpoint')
[ ! -e failed ]
[ "$count" = 1000 ]

# The slowest search is for a long snippet that almost matches everywhere.
awk 'BEGIN { for (i = 0; i < 20000; i++) print "pen.forward(10)" }' > starter
awk 'BEGIN {
  print "```diff"
  for (i = 0; i < 1000; i++) print " pen.forward(10)"
  print " pen.forward(20)\n```"
}' > lesson.md

code=0
"$PROGRAM" lesson.md --starter starter > out 2> err || code=$?
[ "$code" = 1 ]
grep -qF 'It expects `pen.forward(20)` (lesson line 1002)' err

# A list of 100,000 steps has a mismatch in its first.
awk 'BEGIN { for (i = 1; i <= 100000; i++) print "- Step " i "\n  ```diff\n   z\n  ```" }' > lesson.md
code=0
"$PROGRAM" lesson.md > out 2> err || code=$?
[ "$code" = 1 ]
[ "$(grep -c '^  > \*\*Unverified' out)" = 99999 ]

# Below them is a label of a million words, of which only the last names a change.
awk 'BEGIN {
  printf "```"
  for (i = 0; i < 1000000; i++) printf "word "
  print "patch\n```"
}' >> lesson.md

code=0
"$PROGRAM" lesson.md > out 2> err || code=$?
[ "$code" = 2 ]
[ ! -s out ]
grep -qF "lesson.md:400001: this block's label is unclear" err

# One step names 100,000 files, and then one whose name has 100,000 parts.
awk 'BEGIN {
  for (i = 1; i <= 100000; i++) print "```diff file=js/" i ".js\n+go(" i ")\n```"
  printf "```diff file="
  for (i = 1; i < 100000; i++) printf "a/"
  print "a\n+deep()\n```"
}' > lesson.md

"$PROGRAM" lesson.md > out
[ "$(grep -c '^`.*`:$' out)" = 100001 ]
[ "$("$PROGRAM" lesson.md --checkpoint 1 --file js/777.js)" = 'go(777)' ]

# Each of 20 steps is saved with a starter of 200 pictures.
mkdir start
head -c 2000000 /dev/urandom | split -b 10000 - start/picture-
awk 'BEGIN { for (i = 1; i <= 20; i++) print "# Step\n```diff file=" i ".js\n+go()\n```" }' > lesson.md
"$PROGRAM" lesson.md --starter start --save saved > out
diff -r -x '*.js' start saved/20
[ "$(find saved -type f | wc -l)" -eq 4210 ]

# Each of 50,000 steps is followed by a teacher's section, which makes a change and undoes it.
awk 'BEGIN {
  for (i = 1; i <= 50000; i++) {
    print "# Step\n```diff\n" (i > 1 ? "-go(" i - 1 ")\n" : "") "+go(" i ")\n```"
    print "## Teacher: secret\n```diff\n go(" i ")\n+secret()\n```"
    print "### Undo the secret\n```diff\n-secret()\n```"
  }
}' > lesson.md

"$PROGRAM" lesson.md --pupil > out
[ "$(grep -c '^\*\*Checkpoint' out)" = 50000 ]
[ "$(grep -c secret out)" = 0 ]

# A list of 50,000 steps has a picture in each. Only the last definition is one that the pupil needs.
awk 'BEGIN {
  for (i = 100001; i <= 150000; i++) {
    print i ". ![Cat][cat " i "]\n\n\t\t# Step\n\t\t```diff\n\t\t```\n\t\t[CAT " i - 1 "]: a.png"
  }

  print "# **Teacher:**"
  for (i = 100001; i <= 150000; i++) print "[cat " i "]: a.png"
}' > lesson.md

"$PROGRAM" lesson.md > out
[ "$(grep -c '^[[:blank:]][[:blank:]]\*\*Checkpoint' out)" = 49999 ]
code=0
"$PROGRAM" lesson.md --pupil > out 2> err || code=$?
[ "$code" = 2 ]
grep -qF 'lesson.md:350001: --pupil would leave out this definition' err

# A snippet's 50,000 parts all begin alike, and are in reverse order.
awk 'BEGIN { for (i = 1; i <= 50000; i++) print "wait()\ngo(" i ")" }' > starter
awk 'BEGIN {
  print "```diff"
  for (i = 50000; i >= 1; i--) print "-wait()\n go(" i ")\n..."
  print "```"
}' > lesson.md

code=0
"$PROGRAM" lesson.md --starter starter > out 2> err || code=$?
[ "$code" = 1 ]
grep -qF '`wait()` (lesson line 5) is at line 99997 of the program' err
