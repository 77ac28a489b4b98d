# The drivers of an imaginary laptop.
alias pci:v8086d15??sv*sd*bc02*  lark_ethernet
alias pci:v*d*sv*sd*bc02*        plain_network
alias pci:v10DEd*sv*sd*bc03*     heron_graphics
alias pci:v*d*sv*sd*bc03*        plain_display
alias usb:v046Dp08??ic*          finch_camera
alias usb:v046Dp*ic0E            wren_camera
alias usb:v054Cp0010d[0-2]*      early_robin_reader
alias usb:v054Cp0010d*           robin_reader
alias acpi*:PNP0C0D:*            lid_switch
alias i2c:OTTR*                  otter_touchpad
alias acpi*:OTTR0678:*           otter_touchpad
alias acpi*:PNP0C50:*            plain_hid
