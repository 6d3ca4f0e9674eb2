# Calibration Bench Dispatcher
A TCP server that hands a calibration lab's instruments to its bench technicians.
