// The conflict graph. Each node is a group of fields that accesses want at one offset, and two
// groups conflict if they have fields in the same record. The edges aren't stored, since a record
// with n shared fields would have n² of them.
import graph { UnionFind }
import ./program { Program, Target }

// The offset that a fixed record or an earlier report wants an access at. If it `was_direct` there,
// it has to be compiled again if it moves.
pub data Anchor { offset: Int, held_by: Holder?, was_direct: Bool }
  where held_by is not none or was_direct

// The kind of fixed record that has an access's field at its anchor, so that it's only direct
// there. If both kinds do, it's `ordered`.
pub type Holder = kept | ordered

// An access that several types reach, or that has an anchor. `members` are indexes into its group's
// members.
pub data Demand { members: List<Int>, calls: Int, anchor: Anchor? = none }

// Returns the only offset at which the access can be direct, if a fixed record holds it to one.
pub fn Demand.required_offset(self) -> Int? {
  if @anchor is some(anchor) and anchor.held_by is not none { anchor.offset } else { none }
}

// Returns the offset at which the access was direct, if it still can be.
pub fn Demand.earlier_offset(self) -> Int? {
  if @anchor is some(anchor) and anchor.was_direct { anchor.offset } else { none }
}

pub fn Demand.allows(self, offset: Int) -> Bool {
  required = @required_offset() else return true
  offset == required
}

// Fields of one name, each in a different record, that are linked by the demands on them. Fields
// that only share a name are in different groups.
pub data Group { members: List<Target>, demands: List<Demand> }

// Returns the offset at which the demand's access would be direct, given where each field is.
pub fn Group.agreed_offset(self, demand: Demand, offset_of: fn(Target) -> Int?) -> Int? {
  offset = try offset_of(@members[demand.members[0]])
  agree = demand.members.all(member => offset_of(@members[member]) == offset)
  if agree and demand.allows(offset) { offset } else { none }
}

// Records that groups link, however indirectly, make one part. How a part is laid out can't change
// what another costs. A part has the number of its first record.
pub data ConflictGraph {
  groups: List<Group>,
  groups_by_record: List<List<Int>>,
  part_of_record: List<Size>,
}

pub fn ConflictGraph.part_of_group(self, group: Int) -> Size {
  @part_of_record[@groups[group].members[0].record]
}

// `anchors` has an item for each access. `left_out` has the indexes of any accesses to ignore.
pub fn build(source: Program, anchors: [Anchor?], left_out: Set<Int> = Set()) -> ConflictGraph {
  // Number the fields of all the records in one series.
  var first_field = List<Int>(), field_count = 0
  for record in source.records {
    first_field.push(field_count)
    field_count += record.fields.size
  }

  var linked = UnionFind.new()
  for access in source.accesses {
    first = access.targets.first() else continue
    for target in access.targets {
      _ = linked.union(number(first, first_field), number(target, first_field))
    }
  }

  var groups = List<Group>(), groups_by_record = List.filled(source.records.size, List<Int>())
  var group_of_root = List<Int?>.filled(field_count, none)
  var member_of_field = List<Int?>.filled(field_count, none)
  for i, access in source.accesses {
    anchor = anchors[i]
    if access.targets.size < 2 and anchor is none { continue }
    if left_out.has(i) { continue }
    root = linked.find(number(access.targets[0], first_field))
    index = group_of_root[root] else groups.size
    group_of_root[root] = index
    if index == groups.size { groups.push(Group { members: [], demands: [] }) }

    edit group = groups[index]
    var demand = Demand { members: [], calls: access.calls, anchor }
    for target in access.targets {
      member = member_of_field[number(target, first_field)] else group.members.size
      member_of_field[number(target, first_field)] = member
      if member == group.members.size {
        group.members.push(target)
        groups_by_record[target.record].push(index)
      }

      demand.members.push(member)
    }

    group.demands.push(demand)
  }

  part_of_record = find_parts(groups, source.records.size)
  ConflictGraph { groups, groups_by_record, part_of_record }
}

fn find_parts(groups: [Group], record_count: Size) -> List<Size> {
  var linked = UnionFind.new()
  for group in groups {
    for member in group.members { _ = linked.union(group.members[0].record, member.record) }
  }

  linked.labels(record_count)
}

fn number(target: Target, first_field: [Int]) -> Size { first_field[target.record] + target.field }

// A demand that has an anchor, and its group.
pub data Anchored { group: read Group, demand: read Demand }

pub fn ConflictGraph.anchored_demands(self, groups: [Int]) -> List<Anchored> {
  var found = List<Anchored>()
  for group in groups {
    for demand in @groups[group].demands {
      if demand.anchor is not none { found.push(Anchored { group: @groups[group], demand }) }
    }
  }

  found
}

// Returns the groups in the order to color them. Those in the most records come first, and get the
// offsets nearest the address. Ties go breadth first, so that a chain is colored along its length.
// But groups that have to agree with an ordered record come before all, since they have no choice.
pub fn ConflictGraph.coloring_order(self) -> List<Int> {
  is_free = @groups.map(group => group.demands.all(demand => demand.anchor?.held_by != :ordered))
  var order = List<Int>(), next = 0
  var is_queued = List.filled(@groups.size, false)
  var is_visited = List.filled(@groups_by_record.size, false)
  for start in List.filled_by(@groups.size, i => i).sorted_by(group => is_free[group]) {
    if not replace(edit is_queued[start], true) { order.push(start) }
    while next < order.size {
      for member in @groups[order[next]].members {
        if replace(edit is_visited[member.record], true) { continue }
        for neighbor in @groups_by_record[member.record] {
          if not replace(edit is_queued[neighbor], true) { order.push(neighbor) }
        }
      }

      next += 1
    }
  }

  order.sort_by_int(group => -@groups[group].members.size)
  order.sort_by(group => is_free[group])
  order
}
