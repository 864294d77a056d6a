#!/bin/sh
# Checks README.md's SQL on SQLite.
exec python3 test/readme_sql.py sqlite
