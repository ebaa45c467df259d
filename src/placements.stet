// Where every file belongs once the proposal has been carried out. Only claims use this.
import ./dataset { File }
import ./spellings { UsualSpellings }
import ./survey

// Today's layout, the proposed one and the partitions' names decide where a file goes.
pub data Placement { today: List<Text>, proposed: List<Text>, usual: UsualSpellings }

// A stray stays where it is, and any other file goes to its partition's folder.
pub spec fn folder_after(placement: Placement, file: File) -> Text {
  if survey.is_stray(file, placement.today) {
    file.folder.path
  } else {
    placement.usual.path(file.folder.place.partition(placement.proposed), placement.proposed)
  }
}
