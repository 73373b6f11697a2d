FAIL new-reply: 34,200 of 124,200 users exposed
  line 6: https://chirp.example/post/{id:int}?from=push should open Post
  ios 4.2, 4.3 (9,200 users)
    wrong screen: https://chirp.example/post/1?from=push opens Album
      captured by line 21: https://chirp.example/{user}/*
      stolen from line 22: https://chirp.example/post/{id:int}
  android 3.9 (25,000 users)
    no screen: https://chirp.example/post/1111111111?from=push matches no pattern

FAIL shared-profile: 90,000 of 124,200 users exposed
  line 9: https://chirp.example/{user:handle} should open Profile
  ios 6.0 (90,000 users)
    wrong screen: https://chirp.example/search opens Search
      captured by line 28: https://chirp.example/search
      stolen from line 29: https://chirp.example/{user}

ok live-room: sent to 90,000 users

Failing links: 2 of 3
