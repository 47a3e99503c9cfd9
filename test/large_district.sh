#!/bin/sh
# Runs a district of 900 corners and 5,000 pupils through the built server.
exec python3 "$(dirname "$0")/large_district.py"
