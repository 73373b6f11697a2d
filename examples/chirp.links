# The links of Chirp's next release, and the apps that people still have.

type handle [a-z0-9_] 3..15 except settings
type old_id [0-9] 1..9

link new-reply https://chirp.example/post/{id:int}?from=push
  opens Post

link shared-profile https://chirp.example/{user:handle}
  opens Profile

link live-room https://chirp.example/live/{room:uuid}
  opens Room
  send to ios >= 6.0

app ios
  version 4.2 has 1,200 users
  version 4.3 has 8,000 users
  pattern https://chirp.example/settings       opens Settings
  pattern https://chirp.example/{user}         opens Profile
  pattern https://chirp.example/{user}/*       opens Album
  pattern https://chirp.example/post/{id:int}  opens Post

app ios
  version 6.0 has 90,000 users
  pattern https://chirp.example/post/{id:int}  opens Post
  pattern https://chirp.example/live/*         opens Room
  pattern https://chirp.example/search         opens Search
  pattern https://chirp.example/{user}         opens Profile

app android
  version 3.9 has 25,000 users
  pattern https://chirp.example/post/{id:old_id}  opens Post
  pattern https://chirp.example/{user}            opens Profile
