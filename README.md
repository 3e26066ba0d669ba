# Square Wave Run Uploads

An HTTP service that splits square-wave voltammetry files into forward, reverse and difference
currents.
