# vtape

An NDMP version 4 tape and mover server that keeps virtual tapes in files.
