// Why a request failed. The codes are those of NDMP's `ndmp_error`, in which 0 is success.
pub table Refusal  | code: u32 {
  not_supported    | 1
  device_busy      | 2
  device_opened    | 3
  not_authorized   | 4
  permission       | 5
  device_not_open  | 6
  io               | 7
  illegal_args     | 9
  no_tape_loaded   | 10
  write_protect    | 11
  end_of_file      | 12
  end_of_media     | 13
  no_device        | 16
  xdr_decode       | 18
  illegal_state    | 19
  connect          | 23
  read_in_progress | 25
  precondition     | 26
}
