#!/bin/sh
# Runs a district of 4,900 corners, 30 schools and 20,000 pupils through the built server.
exec python3 "$(dirname "$0")/large_district.py"
