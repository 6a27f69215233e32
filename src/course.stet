// The mats that a runner has to cross.
import json { Json }
import ./names { Code }

type Checkpoints = List<Code> where it.size <= 100, "can have at most 100 mats"

pub data Course is Json { start: Code, checkpoints: Checkpoints, finish: Code }
  where are_distinct(in_order(start, checkpoints, finish)), "can't name a mat twice"

// Every mat, from the start to the finish.
pub fn Course.mats(self) -> List<Code> {
  claim result == [@start] + @checkpoints + [@finish]

  in_order(@start, @checkpoints, @finish)
}

fn in_order(start: Code, checkpoints: [Code], finish: Code) -> List<Code> {
  var mats: List<Code> = [start]
  mats.extend(checkpoints)
  mats.push(finish)
  mats
}

fn are_distinct(mats: [Code]) -> Bool { Set.of(mats).size == mats.size }
