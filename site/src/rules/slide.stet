// Where a layer has been slid to, and what undoing that would leave.
import ./orbit { Seed }
import ./path_id { PathId }
import ./worlds { Notch }

// Where a Size slider stands: the path that its stops are worked out from, and the stop's number.
pub data Setting { start: PathId, stop: Int }

// The stop's own launch and name are kept too, so that a layer needn't wait for its slider.
pub data Slide { setting: Setting, seed: Seed, name: Text, before: Before = :forgotten }

// What a layer had before it was slid at these masses: no slide, or one at other masses. It's
// forgotten if it was too long ago, or if an older version of the page saved the slide without it.
pub type Before = unslid | slid(Slide) | forgotten

pub fn Slide.notch(self) -> Notch { @setting.start.notch }

pub fn Slide.path(self) -> PathId { PathId { notch: @notch(), seed: @seed } }

// This slide, as the next one remembers it. Only two steps back are kept, so that the saved design
// doesn't keep growing.
pub fn Slide.remembered(self) -> Before {
  :slid(older) = @before else return :slid(self)
  :slid(Slide { ..self, before: :slid(Slide { ..older, before: :forgotten }) })
}

// Stet can't save a type that contains itself. So a Before is saved as a list of its steps back,
// which ends where the rest is forgotten. People's designs have this form, so it mustn't change.
pub type SavedStep = unslid | slid(setting: Setting, seed: Seed, name: Text)

pub Before is StandIn {
  fn stand_in(self) -> List<SavedStep> {
    match self {
      :forgotten => []
      :unslid => [:unslid]
      :slid(it) => [SavedStep.slid(it.setting, it.seed, it.name)] + it.before.stand_in()
    }
  }

  fn from_stand_in(take steps: List<SavedStep>) -> Before? {
    var before = Before.forgotten

    // No page has saved more than two, and a long list mustn't become a deep nest.
    for step in reverse steps[..min(steps.size, 2)] {
      before = match step {
        :unslid => :unslid
        :slid(setting, seed, name) => :slid(Slide { setting, seed, name, before })
      }
    }

    before
  }
}
