// Where a file can be, and which way a move between two folders goes.

// Stages are numbered from 0, in the order that files pass through them.
pub type Folder = stage(Size) | error | done

pub data Place { folder: Folder, name: Text }

// The folder that the source puts new files in.
pub const entrance: Folder = :stage(0)

// Whether a move from one folder to another sends a file back for another attempt.
pub fn goes_back(from: Folder, to: Folder) -> Bool {
  claim if from is :stage(source) and to is :stage(target) { result == (target < source) }
  claim if from is :error | :done or to is :error | :done { result == (to is :stage(_)) }

  :stage(target) = to else return false
  match from {
    :stage(source) => target < source
    :error | :done => true
  }
}

expect goes_back(:stage(1), :stage(0)) and goes_back(:error, :stage(1))
expect goes_back(:done, :stage(0))
expect not goes_back(:stage(0), :stage(1)) and not goes_back(:stage(1), :stage(1))
expect not goes_back(:stage(1), :error) and not goes_back(:error, :done)

// Something for each folder that's watched, such as its path or its label.
pub data Layout<T> { stages: List<T>, error: T?, done: T }

// The folders in the order that the board shows them.
pub fn Layout.folders(self) -> List<Folder> {
  var folders = List.filled_by(@stages.size, index => Folder.stage(index))
  if @error is not none { folders.push(:error) }
  folders + [:done]
}

pub fn Layout.of(self, folder: Folder) -> read T {
  match folder {
    :stage(index) => @stages[index]
    :error => @error else panic("no error folder is watched")
    :done => @done
  }
}

pub fn Layout.map<T, U, E>(self, f: fn(T) -> U fails E) -> Layout<U> {
  Layout { stages: @stages.map(f), error: @error.map(f), done: f(@done) }
}
