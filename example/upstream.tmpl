upstream app {
  {% for host in pool.hosts %}
  {% if not host.is_draining %}
  server {{ host.name }}:{{ host.port | default(80) }};
  {% endif %}
  {% endfor %}
}
