# web and auth wait for each other, but cache and db are enough for web.
request web 2 of auth cache db
request auth 1 of web
investigate web
wait

# Now cache joins the circle, and db alone isn't enough.
request cache 2 of web auth
investigate web
