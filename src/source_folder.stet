// The names of a source's files.
import error

pub data SourceFolder { path: Path }

// A run of frames, one for each commit (frames.stet).
pub fn SourceFolder.log(self) -> Path { "{@path}/log" }

// A sealed cursor that says where the committed frames end.
pub fn SourceFolder.head(self) -> Path { "{@path}/head" }

// A spare copy of the frames beyond the head, while a recovery is writing them afresh.
pub fn SourceFolder.tail(self) -> Path { "{@path}/log.tail" }

// A new log or tail that isn't whole yet. If it's left behind, it means nothing.
pub fn SourceFolder.unfinished(self) -> Path { "{@path}/log.new" }

pub fn damaged(file: Path) -> error.Error { error.other("{file} is damaged") }
