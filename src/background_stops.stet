// A terminal stops a whole background job if any process in it reads from the terminal, or under
// `stty tostop` writes to it. Stet can't catch those two signals, so background_stops.c does.
pub port BackgroundStops {
  // Until `restore`, each of them arrives as a Ctrl-Z does.
  redirect()

  // Returns the number of the one that came, if any did.
  restore() -> Int?
}
