// A group of fields, which has terms of its own.
import json { Json }
import ./survey { BadInput, Name, Nights }

pub data Group is Json { name: Name, revisit_nights: Nights? = none }

pub type Groups = List<Group> where not it.is_empty(), "must list one or more"

// A survey that lists no groups is played as if all its fields were in one, with no terms.
pub const undivided: List<Group> = [Group { name: "all" }]

// Refuses what's wrong with a survey's groups, beyond the types of their settings.
pub fn check(groups: [Group]) {
  var names = Set<Text>()
  for group in groups {
    if not names.add(group.name) {
      fail BadInput { message: "two groups are named {group.name}" }
    }
  }
}
