{
  "state_folder": "state",
  "sources": {"pool": {"file": "pool.json"}},
  "services": {
    "proxy": {
      "folder": "etc",
      "files": {"upstream.conf": "upstream.tmpl"},
      "check": ["grep", "-q", "server", "{staged}/upstream.conf"],
      "reload": ["touch", "etc/reloaded"],
      "health": {"command": ["sh", "-c", "! grep ':13;' etc/upstream.conf"], "timeout": "2s"}
    }
  }
}
