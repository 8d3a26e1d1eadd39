// What can happen to a claim. An event keeps the names that terms and inventions had at the time,
// so it reads the same after the instructor changes them.
import ../share/terms { Tree }
import ./application { Remarks, Wording }

pub data Version { title: Text, builds_on: Int?, features: List<Text> }

pub fn Version.of(tree: Tree, wording: Wording) -> Version {
  Version {
    title: wording.title,
    builds_on: wording.builds_on,
    features: wording.features.map(term => tree.name(term)),
  }
}

pub type Event =
  | filed(Version)
  | amended(was: Version, now: Version)
  | corrected(was: Version, now: Version)
  | withdrawn
  | ruled(summary: Text, is_allowed: Bool, is_supported: Bool)
  | reopened_by_amendment(of_claim: Int)
  | reopened_by_prior_art
  | reopened_by_instructor
  | reopened_by_removal  // Its examiner was removed from the class.
  | appealed
  | upheld

pub data Entry {
  author_id: Text,
  number: Int,
  actor_id: Text,
  at: Moment,
  event: Event,
  remarks: Remarks,
}

// About how many bytes it takes to keep.
pub fn Entry.size(self) -> Int {
  200 + @remarks.size + match @event {
    :filed(version) => version.size()
    :amended(was, now) | :corrected(was, now) => was.size() + now.size()
    :ruled(summary, _, _) => summary.size
    :withdrawn
      | :reopened_by_amendment(_)
      | :reopened_by_prior_art
      | :reopened_by_instructor
      | :reopened_by_removal
      | :appealed
      | :upheld => 0
  }
}

fn Version.size(self) -> Int { @title.size + @features.sum(name => 8 + name.size) }
