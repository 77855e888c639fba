// Lays the plan out. The labels choose their places first, and the numbers keep clear of them.
import ./balloons { Balloon }
import ./drawing
import ./envelope { Site }
import ./labels { Label }
import ./paper { Scale }

// `height` is the paper's, with any rows that were added for the numbers.
pub data Layout { labels: List<Label>, numbers: List<Balloon>, height: F64 }

pub fn Layout.new(site: Site) -> Layout {
  labeled = labels.place(site, drawing.dimensions(site))
  numbers = balloons.place(site, labeled)
  Layout { labels: labeled, numbers, height: balloons.paper_height(Scale(site), numbers) }
}
