#!/bin/sh
# Checks README.md's SQL on Postgres. Stet only starts a database for a program that uses one, so
# this makes such a program, with the check as its one script.
set -eu

if ! command -v postgres > /dev/null || ! command -v psql > /dev/null; then
  echo "Postgres isn't on the PATH" > "$SKIP_FILE"
  exit 0
fi

export README_SQL="$PWD/test/readme_sql.py"
program=$(mktemp -d)
trap 'rm -rf "$program"' EXIT
cd "$program"

stet new . tool empty > /dev/null
stet add sql > /dev/null
mkdir test
cat > test/check.sh << 'END'
#!/bin/sh
exec python3 "$README_SQL" postgres
END
chmod +x test/check.sh
stet test --scripts --script-env README_SQL
