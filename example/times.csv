module,ms
window,40
crash_reports,5
converters,1
converters.audio,30
converters.mesh,20
converters.scene,10
wave,15
xml,25
xml.dom,60
xml.dom.minidom,115
