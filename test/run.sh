#!/bin/sh
# Tests the built program, $PROGRAM, with real files. It runs in an empty folder.
set -eu

cat > confrender.json <<'END'
{
  "sources": {"app": {"file": "app.json"}},
  "state_folder": "state",
  "services": {
    "web": {
      "folder": "etc",
      "files": {"web.conf": "web.tmpl"},
      "check": ["grep", "-x", "listen [0-9]*", "{staged}/web.conf"],
      "reload": ["sh", "-c", "cat etc/web.conf >> loads"],
      "health": {"command": ["grep", "-vx", "listen 13", "etc/web.conf"], "delay": "10ms", "timeout": "1s"}
    }
  }
}
END
echo '{"port": 80}' > app.json
echo 'listen {{ app.port }}' > web.tmpl
test "$("$PROGRAM" preview web)" = 'listen 80'

"$PROGRAM" once
"$PROGRAM" once
echo '{"port": "eighty"}' > app.json
if "$PROGRAM" once; then echo "the checker was ignored"; exit 1; fi
test "$(cat loads)" = 'listen 80'

echo '{"port": 13}' > app.json
if "$PROGRAM" once; then echo "the health check was ignored"; exit 1; fi
test "$(cat etc/web.conf)" = 'listen 80'
test "$(echo $(cat loads))" = 'listen 80 listen 13 listen 80'

# The umask decides a new file's mode, and a replaced file keeps its own.
mode() { ls -l etc/web.conf | cut -c1-10; }
rm etc/web.conf
echo '{"port": 81}' > app.json
(umask 027 && "$PROGRAM" once)
test "$(mode)" = '-rw-r-----'
echo '{"port": 82}' > app.json
(umask 022 && "$PROGRAM" once)
test "$(mode)" = '-rw-r-----'
