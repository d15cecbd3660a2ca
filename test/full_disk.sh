#!/bin/sh
# A plan that couldn't be written mustn't look like a success, and the seats that were saved stay.
if [ ! -w /dev/full ]; then
  echo "there's no /dev/full" > "$SKIP_FILE"
  exit 0
fi

echo '{"levels":[],"classes":[],"teachers":[],"learners":[]}' | "$PROGRAM" - > /dev/full
[ $? -eq 3 ] || exit 1

"$PROGRAM" - --save seats.json > /dev/full 2> message.txt <<'CENTER'
{"levels": ["A1"],
 "classes": [{"name": "M", "level": "A1", "hours": "Mon 09:00-12:00", "min_size": 1, "max_size": 2}],
 "teachers": [{"name": "T", "shifts": ["Mon 09:00-12:00"]}],
 "learners": [
   {"name": "Ali", "level": "A1", "hours": "Mon 09:00-12:00", "waiting_since": "2026-03-01"},
   {"name": "Bea", "level": "A1", "hours": "Mon 09:00-12:00", "waiting_since": "2026-03-02"},
   {"name": "Cem", "level": "A1", "hours": "Mon 09:00-12:00", "waiting_since": "2026-03-03"}]}
CENTER
[ $? -eq 3 ] || exit 1
grep -q 'the output is incomplete' message.txt || exit 1
[ "$(tr -d ' \n' < seats.json)" = '[{"learner":"Ali","class":"M"},{"learner":"Bea","class":"M"}]' ]
