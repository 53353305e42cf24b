// Which value is which, or which pair of handles. A place in a list won't say, and nor will an age,
// since an edit can change both. Ids last only as long as the tab, and aren't saved.
import fields
import ./age { Age }
import ./points { Point, Points }
import ./sexes { Sexes }

// No two of a study's values are at the same spot, and no two of its handles.
pub data Spot { age: Age, sex: Sexes }

pub Spot is fields.Fields

pub fn Spot.of(point: Point) -> Spot { Spot { age: point.age, sex: point.sex } }

// What a change does to a point's spot, which the points alone don't show.
pub data Move { from: Spot, to: Spot }

// When and where a point first appeared. Each change has an edition of its own.
pub type Id { edition: Int, spot: Spot }

pub fn Id.text(self) -> Text { "{@edition} {@spot.age} {@spot.sex.name}" }

pub type Ids { by_spot: Map<Spot, Id> }

pub fn Ids.new(points: Points, edition: Int) -> Ids {
  Ids { by_spot: Map() }.after(points, [], edition)
}

pub fn Ids.find(self, point: Point) -> Id? { @by_spot.get(Spot.of(point)) }

pub fn Ids.of(self, point: Point) -> Id { @find(point) else panic("each point has an id") }

// The ids once a change has left these points. One that was there before keeps its id.
pub fn Ids.after(self, points: Points, moves: [Move], edition: Int) -> Ids {
  origins = Map.of(moves, move => (move.to, move.from))
  by_spot = Map.of(points.list, point => {
    spot = Spot.of(point)
    origin = origins.get(spot) else spot
    (spot, @by_spot.get(origin) else Id { edition, spot: origin })
  })

  Ids { by_spot }
}
