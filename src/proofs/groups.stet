// Lemmas about the groups.
part of groups

proof fn count_by_group(list: [Group], members: [Size], i: Int) {
  claim all_members(list, members).count_of(i)
    == list.sum(group => members_in(group, members).count_of(i))
}

proof fn same_members_in_any_order(list: [Group], shuffled: [Group], members: [Size]) {
  require is_permutation(list, shuffled)
  claim is_permutation(all_members(list, members), all_members(shuffled, members))

  prove every i in all_members(list, members) + all_members(shuffled, members) {
    all_members(list, members).count_of(i) == all_members(shuffled, members).count_of(i)
  } by {
    count_by_group(list, members, i)
  }
}

pub proof fn about_group(groups: Groups, at: Int) {
  claim groups.planes_of(at).size
    == if 0 <= at < groups.list.size { groups.list[at].size } else { 0 }
  claim wedge.is_bounded(groups.normal_of(at))
  claim every plane in groups.planes_of(at) {
    plane.is_sound() and plane.normal == groups.normal_of(at)
  }
}
