// An offer is something that one tab holds about a study, and never saves. There are four:
//
//     Removal        "Put it back"                      about the notebook
//     TheorySteps    the theory's Undo                  about the theory
//     Abandoned      the Undo of "Start over"           about the journey
//     Asked          "Could it be anything else?"       about the theory and the notebook
//
// Each keeps the Version of what it's about, and its `applies_to` asks whether that's still the
// study's. forgetting.stet proves that none applies once the breed has been forgotten, and
// ../holder.stet drops the three that the study screen shows, once they have ended.

// One part of a study at one moment. Its revision counts its changes in every tab, so a part that
// has been changed and changed back is a new version. The value is here too, since the count starts
// again if a study is lost.
pub data Version<T> { value: T, revision: Size }
