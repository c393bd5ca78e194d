// The standard is what the designer decides for every roof: the panel's size and the clearances.
import ./lengths { Meters, number, with_unit }

// A form shows the message that follows each `where`.
pub type PanelSide = Meters where 0.5 <= it <= 3, "Enter a length from 0.5 to 3 m."
pub type Gap = Meters where 0 <= it <= 0.5, "Enter a gap from 0 to 0.5 m."
pub type Clearance = Meters where 0 <= it <= 3, "Enter a clearance from 0 to 3 m."

pub data Standard {
  panel_width: PanelSide,
  panel_length: PanelSide,
  gap: Gap,
  edge_clearance: Clearance,
  obstacle_clearance: Clearance,
} where panel_width <= panel_length, "A panel's width is its shorter side."

pub fn Standard.summary(self) -> Text {
  panels = "Panels {number(@panel_width)} × {with_unit(@panel_length)}, {with_unit(@gap)} apart"
  (edges, obstacles) = (with_unit(@edge_clearance), with_unit(@obstacle_clearance))
  "{panels}, {edges} from edges and {obstacles} from obstacles"
}

pub data Difference { key name: Text, older: Meters, current: Meters }

pub fn differences(older: Standard, current: Standard) -> List<Difference> {
  // A survey is never held back over a size that goes unnamed.
  claim result.is_empty() == (older == current)

  sizes: [(Str, Meters, Meters)] = [
    ("Panel width", older.panel_width, current.panel_width),
    ("Panel length", older.panel_length, current.panel_length),
    ("Gap between panels", older.gap, current.gap),
    ("Clearance from edges", older.edge_clearance, current.edge_clearance),
    ("Clearance from obstacles", older.obstacle_clearance, current.obstacle_clearance),
  ]
  sizes
    .map(((name, was, now)) => Difference { name, older: was, current: now })
    .filter(size => size.older != size.current)
}

// This is only a suggestion for the designer's form. No roof is drawn with it until they save it.
pub const suggested = Standard {
  panel_width: 1.134,
  panel_length: 1.722,
  gap: 0.02,
  edge_clearance: 0.3,
  obstacle_clearance: 0.3,
}
