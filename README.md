# Finish Another Worker's Answer

A relay that streams a long answer's pages from a worker to a caller, and has another worker finish
the answer if the first one dies.
