// What a whole recording shows about its calculator, and no one line does. Both the recording and
// the release are read with this.

// `whole_names` has the names, such as "Type", that keep ", 1=PI, 2=PID" among their words.
pub data Hints { whole_names: List<Text> = [] }
