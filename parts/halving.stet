// A shortcut for trimming, which finds quickly that nothing is left of a triangle.
//
// Each cut runs right across the pieces that it meets, so a triangle that's buried among hundreds
// of ribs would be cut into thousands, where its halves take few. The halves and their pieces are
// never kept. If any of the triangle is left, it's cut afresh, as if it had never been halved.

part of trimming

// A region that's near more slabs than this is worth halving.
const crowd = 96

// Returns false if some of the triangle is left, or if it isn't worth halving to find out.
fn Trimmer.is_buried_by_halves(edit self, whole: Region) -> Bool {
  var regions = @halves_of(whole) else return false
  while regions.pop() is some(region) {
    if @halves_of(region) is some(halves) {
      regions.append(halves)
    } else if @cut(region) != :pieces([]) {
      return false
    }
  }

  true
}

// Splits a region between the two slabs that are nearest to its middle, if that's worth doing.
fn Trimmer.halves_of(self, region: Region) -> List<Region>? {
  if region.steps.size <= crowd { return none }
  triangle = region.triangle
  slabs = @interior.slabs
  middle = triangle.at(middle_of(region.piece))
  nearest = try region.steps.min_by(step => slabs[step].back.height_of(middle).abs())
  halves = (try triangle.split(region.piece, slabs[nearest].back, @tolerance)).map(piece => {
    corners = piece.map(weights => triangle.at(weights))
    box = Box.from_points(corners).expand(@tolerance)
    steps = @interior.steps_among(region.steps, corners, box, @tolerance)
    Region { triangle, plane: region.plane, piece, box, steps }
  })

  if halves.all(half => half.is_less_crowded_than(region)) { halves } else { none }
}

// A half that's near almost all the same slabs would only repeat the work. Asking it to shed an
// eighth of them also ends the halving within a few dozen levels. The exact share isn't critical.
fn Region.is_less_crowded_than(self, whole: Region) -> Bool {
  @steps.size <= whole.steps.size * 7 / 8
}
