protect db web
request job 1 of web
request web 2 of auth cache db
request auth 1 of web
request cache 1 of web
