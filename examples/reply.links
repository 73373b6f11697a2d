link new-reply https://chirp.example/post/{id:int}
  opens Post

app ios
  version 4.2 has 1,200 users
  pattern https://chirp.example/{user}/* opens Album
  pattern https://chirp.example/post/{id:int} opens Post

app ios
  version 6.0 has 90,000 users
  pattern https://chirp.example/post/{id:int} opens Post

app android
  version 3.9 has 25,000 users
  pattern https://chirp.example/{user} opens Profile
