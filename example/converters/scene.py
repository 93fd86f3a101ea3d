from xml.dom import minidom


def convert(path):
    return f"{len(minidom.parse(path).getElementsByTagName('node'))} nodes"
