// A publisher's rule about which readers must keep up.

pub type Rule = reader(Text) | group(Group)

// A group is satisfied when at least `need` of its parts are.
pub data Group { need: Int, parts: List<Rule> } where 1 <= need <= parts.size
