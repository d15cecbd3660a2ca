#!/bin/sh
# A plan that couldn't be written mustn't look like a success.
if [ ! -w /dev/full ]; then
  echo "there's no /dev/full" > "$SKIP_FILE"
  exit 0
fi

echo '{"levels":[],"classes":[],"teachers":[],"learners":[]}' | "$PROGRAM" - > /dev/full
[ $? -eq 3 ]
