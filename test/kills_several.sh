#!/bin/sh
# Runs kills.sh on an index of the two fields that its editor changes.
exec sh "$(dirname "$0")/kills.sh" defect,note
