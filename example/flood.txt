District: North East Tasmania

Watch and Act. The Ringarooma River is rising at Derby.
Main St is closed 112 m from the bridge.
Leave for St Helens or <sub alias="Lonnie">Launceston</sub> by 3:30pm.
Avoid High St Branxholm.
For help, call the SES on 132 500. In an emergency, call 000 or 112.
Winds of 80-100 km/h are expected by 14:30 on 7/1/2027.
