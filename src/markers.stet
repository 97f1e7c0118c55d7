// The lettered discs that mark Father's stops on the answer map.
import ./geometry { Point, Rect, map_area }
import ./house { House }

pub const marker_radius = 21

// Stops are lettered, so that they aren't mixed up with the exercises or the crickets. The blanks
// in exercise 1 have the same letters.
pub fn stop_letter(index: Int) -> Text { "{Char(u8('a') + u8(index))}" }

// The room that a stop's disc takes up, with its outline.
fn marker_room(stop: Point) -> Rect { stop.rect().grown(marker_radius + 2) }
pub fn markers_at(stops: [Point]) -> List<Rect> { stops.map(stop => marker_room(stop)) }

// A disc that lay on a railing would look like a way through it.
pub fn has_room_for_marker(at: Point, house: House) -> Bool {
  room = marker_room(at)
  map_area.encloses(room.grown(2)) and not house.drawn_parts().any(part => part.touches(room))
}
