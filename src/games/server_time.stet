// A turn ends by the server's clock, so the page asks for that and doesn't trust the device's.
part of games

export query server_time(_user: User, now: Now) -> Moment { now }
