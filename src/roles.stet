// What a member of a workspace holds: perhaps the admin's rights, and a role in some teams.
import json { Json }

pub const max_teams = 200

pub type Team = Text where is_team_name(it), "must be 1 to 40 lower-case letters, digits or hyphens"

fn is_team_name(name: Str) -> Bool {
  1 <= name.size <= 40 and name.bytes.all(byte => byte is 'a'..='z' | '0'..='9' | '-')
}

pub table Role | rank: Int {
  viewer       | 1
  editor       | 2
  lead         | 3
}

pub Role is Json

pub data Membership { is_admin: Bool = false, roles: Map<Team, Role> = Map() }

// It's 0 for someone who isn't in the team.
pub fn Membership.rank_in(self, team: Team) -> Int {
  claim result == match @roles.get(team) {
    none => 0
    some(:viewer) => 1
    some(:editor) => 2
    some(:lead) => 3
  }

  @roles.get(team)?.rank else 0
}
