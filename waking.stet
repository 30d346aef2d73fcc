// Catching up with what other machines did to the card.

part of cardfs

// What has happened to the card since `wake` last returned.
pub data Report { regions_reloaded: Int = 0 }

// Brings the volume up to date. An untouched card costs one read. If this fails, as it does when
// the slot is empty or has another card, the volume is as it was and can be woken again.
//
// Every other call that goes to the card checks it first in the same way, so forgetting to wake
// loses nothing. What such a call finds is in the next report.
pub fn Volume.wake(edit self) -> Report fails Error uses Card {
  claim Card.write never called

  @catch_up()
  replace(edit @news, Report {})
}

fn Volume.catch_up(edit self) fails Error {
  sighting = @store.look() else return
  reloaded = @store.reload(sighting)
  @news.regions_reloaded += reloaded.regions.size
}
