#!/bin/sh
# Players run the rules as JavaScript, which no proof covers, and in which Stet 56 gets some uses of
# `==` wrong. So the rules' tests run that way too.
set -e
cd "$(dirname "$0")/../.."
stet test --js site/src/rules
