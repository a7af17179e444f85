// Stet looks for a file with this name, and proves and publishes the modules that it imports. No
// public module imports the laws about saving, so without this, publishing would leave them out.
import ./saving_laws
