import ./helpers { laid }

// The largest order has 24 bites, so no heap has more pieces than that.
test "every piece of a heap is drawn on its own square, and apart from the others" {
  heap = List.filled(each(1..=24), laid("roti 1 B4").pieces[0])
  places = arrange(heap).map(pose => pose.at)
  for i, place in places {
    expect 184.0 < place.x < 304.0 and 424.0 < place.y < 544.0
    expect places[..i].all(other => (other.x - place.x).hypot(other.y - place.y) > 10.0)
  }
}
