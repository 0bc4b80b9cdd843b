// A session's use of the library's robot, through NDMP's SCSI interface.
import ./layout { Extent }
import ./ledger
import ./library { Hold, Library }
import ./places { Obstacle }
import ./refusal { Refusal }
import ./reply
import ./request { RobotRequest }
import ./scsi { Sense }
import ./shelf { Shelf }
import ./tape { has_left_file_alone, Tape }

const device_name = "robot"

pub type Robot { hold: Hold? = none }

pub fn Robot.new() -> Robot { Robot {} }

// Carries out a request, and returns the fields that follow the error code in its reply. It blanks
// no tape that has any of the `kept` records.
pub fn Robot.run(edit self, shelf: Shelf, request: RobotRequest, kept: [Extent]) -> List<u8>
    fails Refusal {
  claim never fails :not_authorized
  claim if fails and not fails :io { identical(self, old self) and has_left_file_alone() }
  claim before Tape.blank(tape) {
    any Tape.stands_before(searched, extents) returned false {
      searched.name == tape.name and searched.head.offset == 0 and extents == kept
    }
  }

  if request is not :info | :open(_) and @hold is none { fail Refusal.device_not_open }
  match request {
    :info => reply.scsi_info(device_name)
    :open(device) => {
      if @hold is not none { fail Refusal.device_opened }
      if device != device_name { fail Refusal.no_device }
      @hold = library.hold_robot()
      []
    }
    :close => {
      @hold = none
      []
    }
    :get_state => reply.scsi_state()
    :execute(cdb, max_size) => {
      data = execute(shelf, cdb, kept) catch Sense(sense) {
        return reply.scsi_refusal(sense.encode())
      }

      reply.scsi_data(data.first_items(max_size))
    }
  }
}

fn execute(shelf: Shelf, cdb: [u8], kept: [Extent]) -> List<u8> fails Sense | Refusal {
  // A command that gets CHECK CONDITION moves nothing and erases nothing.
  claim if fails Sense(_) {
    has_left_file_alone() and ledger.save never called and Library.set_places never called
  }

  claim if fails { fails Sense(_) or fails :io }

  command = scsi.parse(cdb)
  var data = List<u8>()
  match command.action {
    :test_ready => {}
    :inquire => data = scsi.inquiry_data()
    :report_shape => data = scsi.mode_data(Library.view().places.shape)
    :report_elements(query) => data = scsi.element_status(Library.view().places, query)
    :restock => library.take_inventory(shelf)
    :move(from, to) => library.move(shelf, from, to, kept) catch Obstacle(obstacle) {
      fail scsi.sense_of(obstacle)
    }
  }

  data.truncate(command.max_size)
  data
}
