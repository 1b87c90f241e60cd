// Holds one kind of offer (rules/offers.stet), at most one for each breed's id. A holder in a view
// drops its offers on leaving the screen, and one at the top of a file keeps them until a reload.
pub helper holder<T: Copy + Owned>(applies: fn(Str, T) -> Bool) {
  var offers = Map<Text, T>()

  live has_ended = @offers.any((id, offer) => not applies(id, offer))

  // An offer that has ended mustn't come back, as it could when an Undo brings back its pasture, or
  // a study that was lost and begun again comes to the same version.
  task drop_ended {
    restart on @has_ended

    if @has_ended { @offers.retain((id, offer) => applies(id, offer)) }
  }

  // The breed's offer, for as long as it applies.
  pub fn standing(id: Str) -> T? {
    offer = try @offers.get(id)
    if applies(id, offer) { offer } else { none }
  }

  // This takes the place of the breed's last offer, even if it's none.
  pub fn hold(id: Str, take offer: T?) {
    if offer is some(it) { @offers[id] = it } else { _ = @offers.swap_remove(id) }
  }
}
