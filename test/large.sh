#!/bin/sh
# Runs the built program, $PROGRAM, on a large source, and on many services at once.
set -eu

# write_pool COUNT PORT
write_pool() {
  seq "$1" | awk -v port="$2" '
    { printf "%s\"host%d\": {\"port\": %d}", (NR == 1 ? "{" : ","), NR, port }
    END { print "}" }' > pool.json
}

# write_config SERVICE_COUNT
write_config() {
  seq "$1" | awk '
    BEGIN { print "{\"state_folder\": \"state\", \"sources\": {\"pool\": {\"file\": \"pool.json\"}}, \"services\": {" }
    {
      printf "%s\"s%d\": {\"folder\": \"etc/%d\", \"files\": {\"hosts\": \"hosts.tmpl\"},", (NR == 1 ? "" : ","), NR, NR
      print "\"check\": [\"true\"], \"reload\": [\"true\"], \"health\": {\"command\": [\"true\"]}}"
    }
    END { print "}}" }' > confrender.json
}

cat > hosts.tmpl <<'END'
{% for name, host in pool %}
server {{ name }}:{{ host.port }} of {{ pool | length }}
{% endfor %}
END

hosts=${HOSTS:-100000}
write_config 1
write_pool "$hosts" 80
"$PROGRAM" once 2> log
write_pool "$hosts" 81
"$PROGRAM" once 2> log
test "$(grep -c ':81 ' etc/1/hosts)" = "$hosts"
test "$(grep -o '\.port' log | wc -l)" = "$hosts"
"$PROGRAM" preview s1 | cmp - etc/1/hosts

services=${SERVICES:-100}
write_config "$services"
write_pool 10 82
"$PROGRAM" once 2> log
test "$(grep -c 'reloaded, and healthy' log)" = "$services"
