// The song that's open, what's chosen in it, and the chords that follow from it.
import ./harmony/cost { Taste }
import ./harmony/harmonizer { Harmonizer }
import ./harmony/preferences { Style }
import ./song { Song }

pub var song = Song.of_sample(:auld_lang_syne)
pub var style = Style.plain

pub live key = @song.key()
pub live melody = @song.heard()

live harmonizers = Style.all.map(each_style => Harmonizer(Taste { key: @key, style: each_style }))

// There's one for each style, in the same order.
pub live versions = @harmonizers.map(harmonizer => @song.version(harmonizer))
pub live chords = @versions[Int(@style)].chords

pub fn choose_style(chosen: Style) { @style = chosen }

pub fn open(opened: Song) { @song = opened }
