// What the owner of a hung test gets back.

// Each unfinished task is in one of the two lists, which are sorted.
pub data Diagnosis {
  // These can never go on, whatever the other tasks do.
  stuck: List<Text>,
  // These are running, or the snapshot doesn't rule out their going on.
  could_progress: List<Text>,
}
