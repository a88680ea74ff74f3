#!/bin/sh
# README.md says that everything is proved for Text and Int names. A generic claim is only proved
# for the types that it's used with, so this fails if proved.stet leaves one out.
set -eu

claims=$(stet prove --list-claims -v)
generic=$(printf '%s\n' "$claims" | grep 'for these instances')

# In a lemma whose type is `Exact`, Int is listed as Exact and Text as LongText.
if printf '%s\n' "$generic" | grep -Ev '<(Int|Exact)>.*<(Long)?Text>'; then
  echo "These claims aren't proved for both types of name. Use them in proved.stet." >&2
  exit 1
fi
