#!/bin/sh
# Tests the built program, $PROGRAM, with real files. It runs in an empty folder.
set -eu

cat > confrender.json <<'END'
{
  "sources": {"app": {"file": "app.json"}},
  "services": {"web": {"folder": "etc", "files": {"web.conf": "web.tmpl"}}}
}
END
echo '{"port": 80}' > app.json
echo 'listen {{ app.port }}' > web.tmpl
test "$("$PROGRAM" preview web)" = 'listen 80'
