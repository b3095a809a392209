#!/bin/sh
# Checks the comments on the calls in airspace.stet. Like README.md, one may only offer a take-off
# if it says that the touchdown has to be where the drone stands.
awk '/^\/\// { words = words $0; next }
  words ~ /take-off/ && words !~ /stands/ { print "take-off without its condition: " $0; bad = 1 }
  { words = "" }
  END { exit bad }' airspace.stet
