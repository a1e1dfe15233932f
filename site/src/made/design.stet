// A tower as its maker sets it. Its times are minutes past eleven, as they read on the clock, so
// that moving the start moves nothing else.
import json { Json }
import ../rules/tower { Balcony, Cloud, Thickness, Tint, Tower, Width, go_up, have_own_tints }

pub const longest_name = 30
pub const longest_advice = 80
pub const most_clouds = 10
pub const most_balconies = 4
pub const highest_balcony = 40
pub const least_gap = 2
pub const most_gap = 4
pub const earliest_time = 15
pub const latest_start = 58
pub const latest_melting = 59
const noon = 60

pub type Name = Text where it.char_count() <= longest_name and not it.is_blank()

pub type Advice = Text
  where it.char_count() <= longest_advice
    and not it.is_blank()
    and not it.has('\n')
    and not it.has('\r')

pub type Gap = Int where least_gap <= it <= most_gap
pub type Start = Int where earliest_time <= it <= latest_start
pub type MeltingTime = Int where earliest_time <= it <= latest_melting

// `lasts_past_eleven` is 48 for a cloud that lasts till 11:48, and none for one that never melts.
pub data Recipe {
  tint: Tint,
  thickness: Thickness,
  width: Width,
  is_lopsided: Bool = false,
  lasts_past_eleven: MeltingTime? = none,
}

// Saved drafts have the field under this word.
pub Recipe is Json { lasts_past_eleven as "lasts_till" }

pub type Recipes = List<Recipe>
  where 1 <= it.size <= most_clouds and have_own_tints(it, recipe => recipe.tint)

pub type Hung = List<Balcony>
  where 1 <= it.size <= most_balconies
    and go_up(it)
    and it.all(balcony => balcony.height <= highest_balcony)

pub data Design {
  name: Name,
  advice: Advice? = none,
  clouds: Recipes,
  balconies: Hung,
  gap: Gap,
  start: Start,
}

Design is Json

pub fn Recipe.cloud(self, start: Start) -> Cloud {
  Cloud {
    tint: @tint,
    thickness: @thickness,
    width: @width,
    lasts_past_start: (@lasts_past_eleven else noon) - start,
    is_lopsided: @is_lopsided,
  }
}

pub fn Design.tower(self) -> Tower {
  claim never panics
  claim result.balconies == @balconies and result.headroom == @gap and @start + result.noon == 60
  claim result.clouds.size == @clouds.size and every at, recipe in @clouds {
    cloud = result.clouds[at]
    (cloud.tint, cloud.thickness, cloud.width, cloud.is_lopsided)
        == (recipe.tint, recipe.thickness, recipe.width, recipe.is_lopsided)
      and @start + cloud.lasts_past_start == (recipe.lasts_past_eleven else 60)
  }

  clouds = @clouds.map(recipe => recipe.cloud(@start))
  Tower { clouds, balconies: @balconies, headroom: @gap, noon: noon - @start }
}

// Every numbered tower is within the limits. A cloud that lasts till noon is one that never melts.
// Its advice is left behind, since that stops being true as the puzzle is changed.
pub fn Design.copy_of(name: Name, original: Tower) -> Design {
  claim if every cloud in original.clouds { cloud.lasts_past_start <= original.noon } {
    result.tower() == original
  }

  claim result.advice is none

  start = noon - original.noon
  clouds = original.clouds.map(cloud => Recipe {
    tint: cloud.tint,
    thickness: cloud.thickness,
    width: cloud.width,
    is_lopsided: cloud.is_lopsided,
    lasts_past_eleven: if cloud.lasts_past_start < original.noon {
      start + cloud.lasts_past_start
    } else {
      none
    },
  })

  Design { name, clouds, balconies: original.balconies, gap: original.headroom, start }
}
