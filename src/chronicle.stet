// An exhibit with a diary for each village. They only move on together, so no diary misses a tick.
import ./diary { Diary }
import ./exhibit { Exhibit, has_acted }
import ./forecast { after_tick }
import ./river { River }
import ./script { Actions }

pub type Chronicle { pub readonly exhibit: Exhibit, pub readonly diaries: List<Diary> }
  claim @diaries.size == @exhibit.controller.river.villages.size

pub fn Chronicle.new(river: River) -> Chronicle {
  claim every diary in result.diaries { diary.lit.is_empty() and diary.flooded.is_empty() }

  Chronicle { exhibit: Exhibit(river), diaries: List.filled(river.villages.size, Diary()) }
}

pub fn Chronicle.tick(edit self, actions: Actions) {
  claim Exhibit.tick.calls.size == 1
  claim before Exhibit.tick(_, given) { given == actions }
  claim after_tick(old @exhibit.controller.river, old @exhibit.water, actions.jammed)
      is some(flowed)
    and has_acted(actions, flowed, @exhibit.water)

  // Each diary is told of its own village's lamp, and of the real water there.
  claim @diaries.size == old @diaries.size
  claim every index, village in @exhibit.controller.river.villages {
    is_lit = @exhibit.controller.is_lit(index)
    is_flooded = @exhibit.water.levels[village.place] > village.bank
    @diaries[index].lit == (old @diaries)[index].lit + [is_lit]
      and @diaries[index].flooded == (old @diaries)[index].flooded + [is_flooded]
  }

  @exhibit.tick(actions)
  for index, village in @exhibit.controller.river.villages {
    @diaries[index].record(@exhibit.controller.is_lit(index), @exhibit.water.floods(village))
  }
}
