// How much of the routine the learners have learned.
part of park

// Of all the learners' moves, how many they're sure of.
pub data Progress { right: Size = 0, wrong: Size = 0 }

pub const moves_to_learn = (group.size - group.teacher_count) * routine.length

// Every learner is sure of every move, and has it right.
pub spec fn has_learned_it_all(park: Park) -> Bool {
  every person in group.teacher_count..group.size {
    every known in park.minds[person].knowledge { is_sure_and_right(known) }
  }
}

spec fn is_sure_and_right(known: Knowledge) -> Bool {
  known is :remembered(kept) and kept.strength >= memory.sure_strength and kept.version is :right
}

pub fn Park.progress(self) -> Progress {
  claim (result.right == moves_to_learn) == has_learned_it_all(self)

  var progress = Progress {}
  for person, mind in @minds {
    spec most = max(person - group.teacher_count, 0) * routine.length

    invariant progress.right <= most
    invariant (progress.right == most) == every earlier in group.teacher_count..person {
      every known in @minds[earlier].knowledge { is_sure_and_right(known) }
    }

    spec before = progress.right
    for count, knowledge in mind.knowledge {
      invariant progress.right
        == before + mind.knowledge[..count].count(known => is_sure_and_right(known))

      :remembered(kept) = knowledge else continue
      if not kept.is_sure() { continue }
      if kept.version.is_right() { progress.right += 1 } else { progress.wrong += 1 }
    }
  }

  progress
}
