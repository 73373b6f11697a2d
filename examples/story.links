link story https://c.example/story/{id:int}
  opens Story
  fallback https://c.example/s/{id:int}
  fallback https://c.example/ opens Home or Feed

app ios
  version 3.0 has 40 users

app ios
  version 4.2 has 500 users
  pattern https://c.example/s/{id:int} opens Story
  pattern https://c.example/ opens Home

app ios
  version 5.0 has 9,000 users
  pattern https://c.example/story/{id:int} opens Story
  pattern https://c.example/s/{id:int} opens Story
