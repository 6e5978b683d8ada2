// What may happen to the editor, her file and its journal, for the scenes in this folder.
import file_details
import io
import server/scenarios { main_host, write_file }
import ../main { journal_name }

// How a run of the editor can end.
pub type Exit = quit | hang_up | kill | cut_power

// What something else may do to the journal while the editor is open.
pub type Mishap = deleted | folder_deleted | cut_short

pub fn Mishap.happen(self) {
  match self {
    :deleted => scenarios.remove_file(journal_name)
    :folder_deleted => main_host().run_function(() => {
      io.remove_tree("novel.txt.recovery") catch e { panic("{e}") }
    })
    :cut_short => write_file(journal_name, "drafts")
  }
}

// What a name can be, other than an ordinary file.
pub type Oddity = pipe | folder | device

// Puts it in the place of whatever has the name.
pub fn Oddity.take_name(self, name: Path) {
  main_host().run_function(() => {
    {
      io.remove(name)
      match self {
        :pipe => file_details.make_pipe(name, 0o600)
        :folder => io.make_folders(name)
        :device => file_details.make_symlink("/dev/null", name)
      }
    } catch e {
      panic("{e}")
    }
  })
}

// What something else may do to the file while the editor is open.
pub type Loss = deleted | overwritten | garbled | denied | odd(Oddity)

pub fn each_loss() -> Loss {
  each([Loss.deleted, :overwritten, :garbled, :denied] + Oddity.all.map(oddity => Loss.odd(oddity)))
}

pub fn Loss.happen(self) {
  match self {
    :deleted => scenarios.remove_file("novel.txt")
    :overwritten => write_file("novel.txt", "day")
    :garbled => write_file("novel.txt", [0xff])
    :denied => main_host().edit_disk(disk => { disk.denied = ["novel.txt"] })
    :odd(oddity) => oddity.take_name("novel.txt")
  }
}
